<!doctype html>
<html lang="en">
<head>
  <meta charset="utf-8">
  <meta name="viewport" content="width=device-width, initial-scale=1">
  <title>Disguiser: send the story, keep the names</title>
  <link rel="icon" href="/icon.svg">
  %SCRIPTS%
  %STYLES%
</head>
<!-- A spelling checker may send what it reads to another site. -->
<body spellcheck="false"></body>
</html>
