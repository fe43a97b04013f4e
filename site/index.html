<!doctype html>
<html lang="en">
<head>
  <meta charset="utf-8">
  <meta name="viewport" content="width=device-width, initial-scale=1">
  <title>Will It Leave the Mold</title>
  <meta name="description" content="A drill for mold makers: mark the faces that would trap a plastic part, and watch the steel catch.">
  <link rel="icon" href="/icon.svg">
  %SCRIPTS%
  %STYLES%
</head>
<body></body>
</html>
