<!doctype html>
<html lang="en">
<head>
  <meta charset="utf-8">
  <meta name="viewport" content="width=device-width, initial-scale=1">
  <title>Roll Call in Bathrobes</title>
  <meta name="description" content="A logic puzzle. Put hotel guests back in their rooms, from the order in which they reached the street.">
  <link rel="icon" href="/icon.svg">
  %SCRIPTS%
  %STYLES%
</head>
<body></body>
</html>
