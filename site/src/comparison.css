details.comparison { display: block; }
summary { margin: 0; padding: 0; font-weight: 600; }
.comparison > p { margin-block: 0.6rem; font-size: 0.9rem; }
