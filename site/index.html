<!doctype html>
<html lang="en">
<head>
  <meta charset="utf-8">
  <meta name="viewport" content="width=device-width, initial-scale=1">
  <title>The Hollow Block Mask</title>
  <meta name="description" content="Fill a mask with diamonds, lift it into a relief of cubes, and move the lamp to turn it inside out.">
  <link rel="icon" href="icon.svg">
  %SCRIPTS%
  %STYLES%
</head>
<body></body>
</html>
