<!doctype html>
<html lang="en" class="dark">
<head>
  <meta charset="utf-8">
  <meta name="viewport" content="width=device-width, initial-scale=1">
  <meta name="description" content="Call a billion shrimp up to feed and down to hide, through a month of moons and clouds.">
  <title>A Billion Come to Supper</title>
  %SCRIPTS%
  %STYLES%
</head>
<body></body>
</html>
