<!doctype html>
<html lang="en">
<head>
  <meta charset="utf-8">
  <meta name="viewport" content="width=device-width, initial-scale=1">
  <meta name="description" content="Stretch a bouncing screensaver badge until it lands exactly in a corner, and keep the pattern that it weaves.">
  <meta name="theme-color" content="#0e0c1d">
  <link rel="icon" href="icon.svg">
  <title>Hit the Corner</title>
  %SCRIPTS%
  %STYLES%
</head>
<body></body>
</html>
