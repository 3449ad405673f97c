<!doctype html>
<html lang="en" class="dark">
<head>
  <meta charset="utf-8">
  <meta name="viewport" content="width=device-width, initial-scale=1">
  <title>The Perfectly Average Club</title>
  <meta name="description" content="Outlier removal, staged as a nightclub. Enter a list of numbers and see who survives three definitions of unusual.">
  %SCRIPTS%
  %STYLES%
</head>
<body></body>
</html>
