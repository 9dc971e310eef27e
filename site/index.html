<!doctype html>
<html lang="en">
<head>
  <meta charset="utf-8">
  <meta name="viewport" content="width=device-width, initial-scale=1">
  <meta name="description" content="A puzzle in which you hire goats to clear a garden, and worse things to clear the goats.">
  <title>Goats to Remove Goats</title>
  %SCRIPTS%
  %STYLES%
</head>
<body></body>
</html>
