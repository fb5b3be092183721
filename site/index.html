<!doctype html>
<html lang="en">
<head>
  <meta charset="utf-8">
  <meta name="viewport" content="width=device-width, initial-scale=1">
  <title>Steady the Trace</title>
  <meta name="description" content="Turn the knobs of an oscilloscope until a hidden signal stands still, and find out whether your measurement can be trusted.">
  %SCRIPTS%
  %STYLES%
</head>
<body></body>
</html>
