<!doctype html>
<html lang="en">
<head>
  <meta charset="utf-8">
  <meta name="viewport" content="width=device-width, initial-scale=1">
  <title>Eleven Layers at the Gate</title>
  <meta name="description" content="A traveler is wearing the whole suitcase. Watch them turn once, and work out what comes off first.">
  %SCRIPTS%
  %STYLES%
</head>
<body></body>
</html>
