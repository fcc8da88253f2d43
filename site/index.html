<!doctype html>
<html lang="en">
<head>
  <meta charset="utf-8">
  <meta name="viewport" content="width=device-width, initial-scale=1">
  <title>Ripples in Rhombus Tiles</title>
  <meta name="description" content="Flip trios of diamonds in a Penrose tiling, and bring five gold ones together into a star.">
  <link rel="icon" href="/icon.svg">
  %SCRIPTS%
  %STYLES%
</head>
<body></body>
</html>
