<!doctype html>
<html lang="en">
<head>
  <meta charset="utf-8">
  <meta name="viewport" content="width=device-width, initial-scale=1">
  <title>One More School Rule</title>
  <meta name="description" content="Write a magic school's rulebook one incident at a time, while the pupils search for legal ways to go on enlarging the newt.">
  <link rel="icon" href="/icon.svg">
  %SCRIPTS%
  %STYLES%
</head>
<body></body>
</html>
