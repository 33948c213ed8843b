@import "stet/look";

@palette { color: #1b5fc1 }

:root {
  --font-size: 16px;
  --radius: 10px;
  --asphalt: #20262d;
  --road-paint: #ffcf33;
  --suspect: #f0a01e;
  --cleared: light-dark(#17854a, #4cc784);
  --faulty: light-dark(#d22f21, #ff7466);
}
