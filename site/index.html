<!doctype html>
<html lang="en">
<head>
  <meta charset="utf-8">
  <meta name="viewport" content="width=device-width, initial-scale=1">
  <title>Room for a Postscript</title>
  <meta name="description" content="Reshape and turn blocks of handwriting to squeeze every afterthought into the margins of a letter.">
  <meta name="theme-color" content="#1d3532">
  <link rel="icon" href="icon.svg">
  %SCRIPTS%
  %STYLES%
</head>
<body></body>
</html>
