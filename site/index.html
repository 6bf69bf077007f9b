<!doctype html>
<html lang="en">
<head>
  <meta charset="utf-8">
  <meta name="viewport" content="width=device-width, initial-scale=1">
  <meta name="description" content="Drive a straw-planting crawler across a moving dune, and stitch it down before it buries the road.">
  <meta name="theme-color" content="#2b1d1b">
  <title>Stitching Down the Dune</title>
  %SCRIPTS%
  %STYLES%
</head>
<body></body>
</html>
