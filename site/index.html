<!doctype html>
<html lang="en">
<head>
  <meta charset="utf-8">
  <meta name="viewport" content="width=device-width, initial-scale=1">
  <title>Too Many Ducks</title>
  <meta name="description" content="Write find-and-replace charms for a line of farm animals, then hear an apprentice misread them.">
  <meta name="theme-color" content="#2a1f45">
  <link rel="icon" href="/duck.svg">
  %SCRIPTS%
  %STYLES%
</head>
<body></body>
</html>
