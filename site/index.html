<!doctype html>
<html lang="en">
<head>
  <meta charset="utf-8">
  <meta name="viewport" content="width=device-width, initial-scale=1">
  <title>Where the Wolf Sits</title>
  <meta name="description" content="Play a harpsichord while you drag its twelve notes around a table, and move the one sour interval from key to key.">
  <link rel="icon" href="/wolf.svg">
  %SCRIPTS%
  %STYLES%
</head>
<body></body>
</html>
