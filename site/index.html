<!doctype html>
<html lang="en">
<head>
  <meta charset="utf-8">
  <meta name="viewport" content="width=device-width, initial-scale=1">
  <title>The Back Wheel’s Story</title>
  <meta name="description" content="Draw where a bicycle’s front wheel goes, and get the back wheel to cut its corners through the right patches of clay.">
  <link rel="icon" href="/icon.svg">
  %SCRIPTS%
  %STYLES%
</head>
<body></body>
</html>
