<!doctype html>
<html lang="en">
<head>
  <meta charset="utf-8">
  <meta name="viewport" content="width=device-width, initial-scale=1">
  <title>Which Cable Box Next</title>
  <meta name="description" content="Find a break in a buried signal cable in the least expected time.">
  %SCRIPTS%
  %STYLES%
</head>
<body></body>
</html>
