<!doctype html>
<html lang="en">
<head>
  <meta charset="utf-8">
  <meta name="viewport" content="width=device-width, initial-scale=1">
  <title>The Aqueduct Express</title>
  <meta name="description" content="Drive a Roman steam train over humpbacked hills, and mind the slack in its chains.">
  <link rel="icon" href="/amphora.svg">
  %SCRIPTS%
  %STYLES%
</head>
<body></body>
</html>
