<!doctype html>
<html lang="en">
<head>
  <meta charset="utf-8">
  <meta name="viewport" content="width=device-width, initial-scale=1">
  <title>Spotting the Sore Foot</title>
  <meta name="description" content="A drill that teaches hoof trimmers to find a walking cow's lame leg.">
  <link rel="icon" href="/hoof.svg">
  %SCRIPTS%
  %STYLES%
</head>
<body></body>
</html>
