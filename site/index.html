<!doctype html>
<html lang="en">
<head>
  <meta charset="utf-8">
  <meta name="viewport" content="width=device-width, initial-scale=1">
  <title>Dancing With a Cockatoo</title>
  <meta name="description" content="Tap rhythms for a cockatoo that finds the beat, invents moves and learns the ones that you applaud.">
  <link rel="icon" href="/icon.svg">
  %SCRIPTS%
  %STYLES%
</head>
<body></body>
</html>
