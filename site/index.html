<!doctype html>
<html lang="en">
<head>
  <meta charset="utf-8">
  <meta name="viewport" content="width=device-width, initial-scale=1">
  <title>Fiber Splicing Guide</title>
  <meta name="description" content="A splice-by-splice guide to an opened fiber joint, which names each strand by color and protects the live ones.">
  <link rel="icon" href="icon.svg">
  %SCRIPTS%
  %STYLES%
</head>
<body></body>
</html>
