<!doctype html>
<html lang="en">
<head>
  <meta charset="utf-8">
  <meta name="viewport" content="width=device-width, initial-scale=1">
  <title>Parrot on Four Rubber Sheets</title>
  <meta name="description" content="Pluck the four stretchy ink layers of a dotted parrot print, and watch giant interference patterns bloom.">
  <link rel="icon" href="icon.svg">
  %SCRIPTS%
  %STYLES%
</head>
<body></body>
</html>
