<!doctype html>
<html lang="en">
<head>
  <meta charset="utf-8">
  <meta name="viewport" content="width=device-width, initial-scale=1">
  <meta name="description" content="Write the laws of a city on a diving turtle, then live the next generation as a citizen drawn by lot.">
  <title>Born on the Turtle</title>
  %SCRIPTS%
  %STYLES%
</head>
<body></body>
</html>
