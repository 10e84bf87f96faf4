<!doctype html>
<html lang="en">
<head>
  <meta charset="utf-8">
  <meta name="viewport" content="width=device-width, initial-scale=1">
  <title>Same Jump, Different Frame Rate</title>
  <meta name="description" content="Drag frame boundaries under a jumping character to see why a slow machine misses the ledge or falls straight through the floor.">
  %SCRIPTS%
  %STYLES%
</head>
<body></body>
</html>
