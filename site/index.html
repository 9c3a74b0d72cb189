<!doctype html>
<html lang="en">
<head>
  <meta charset="utf-8">
  <meta name="viewport" content="width=device-width, initial-scale=1">
  <title>Where Does the Cat Live?</title>
  <meta name="description" content="Work out a cat’s latitude, season and window from where it lies in its sunbeam.">
  %SCRIPTS%
  %STYLES%
</head>
<body></body>
</html>
