<!doctype html>
<html lang="en">
<head>
  <meta charset="utf-8">
  <meta name="viewport" content="width=device-width, initial-scale=1">
  <title>Leashes Behind the Hedge</title>
  <meta name="description" content="Six dogs have braided their leashes behind a hedge. Peek at three at a time, and call them free.">
  <link rel="icon" href="icon.svg">
  %SCRIPTS%
  %STYLES%
</head>
<body></body>
</html>
