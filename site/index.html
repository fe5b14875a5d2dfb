<!doctype html>
<html lang="en">
<head>
  <meta charset="utf-8">
  <meta name="viewport" content="width=device-width, initial-scale=1">
  <title>Telescope Star Spikes</title>
  <meta name="description" content="Paint a telescope mask, see the star image that it forms, and print a full-size template.">
  %SCRIPTS%
  %STYLES%
</head>
<body></body>
</html>
