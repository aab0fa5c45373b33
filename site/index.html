<!doctype html>
<html lang="en">
<head>
  <meta charset="utf-8">
  <meta name="viewport" content="width=device-width, initial-scale=1">
  <title>A Clapper Without a Bell</title>
  <meta name="description" content="Wander a valley as a lost bell clapper, while the villagers act on what they think they heard.">
  <link rel="icon" href="icon.svg">
  %SCRIPTS%
  %STYLES%
</head>
<body></body>
</html>
