<!doctype html>
<html lang="en">
<head>
  <meta charset="utf-8">
  <meta name="viewport" content="width=device-width, initial-scale=1">
  <title>Paint the Lane Lines</title>
  <meta name="description" content="Paint evenly spaced road dashes from the driver's seat, then rise overhead to see what distance did to them.">
  <meta name="theme-color" content="#07090f">
  <link rel="icon" href="/icon.svg" type="image/svg+xml">
  %SCRIPTS%
  %STYLES%
</head>
<body></body>
</html>
