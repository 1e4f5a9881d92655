<!doctype html>
<html lang="en">
<head>
  <meta charset="utf-8">
  <meta name="viewport" content="width=device-width, initial-scale=1">
  <title>Wind Through the Pass</title>
  <meta name="description" content="Paint mountains, clouds and a few arrows of wind, and watch the clouds pour around the peaks in a seamless loop.">
  <link rel="icon" href="icon.svg">
  %SCRIPTS%
  %STYLES%
</head>
<body></body>
</html>
