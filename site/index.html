<!doctype html>
<html lang="en">
<head>
  <meta charset="utf-8">
  <meta name="viewport" content="width=device-width, initial-scale=1">
  <title>Wheels on the Well Wheel</title>
  <meta name="description" content="A donkey drives a chain of turning wheels that retraces your doodle.">
  %SCRIPTS%
  %STYLES%
</head>
<body></body>
</html>
