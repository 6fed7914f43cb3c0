<!doctype html>
<html lang="en">
<head>
  <meta charset="utf-8">
  <meta name="viewport" content="width=device-width, initial-scale=1">
  <title>The Walking Sand Labyrinth</title>
  <meta name="description" content="A puzzle in which every step rakes the beach, and the waves wash the shells home.">
  %SCRIPTS%
  %STYLES%
</head>
<body></body>
</html>
