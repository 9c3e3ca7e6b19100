<!doctype html>
<html lang="en">
<head>
  <meta charset="utf-8">
  <meta name="viewport" content="width=device-width, initial-scale=1">
  <meta name="theme-color" content="#060d14">
  <meta name="description" content="A quiet puzzle. Cancel the ripples on a garden pond until the moon's reflection is whole.">
  <title>Mend the Moon’s Reflection</title>
  <link rel="icon" href="moon.svg">
  %SCRIPTS%
  %STYLES%
</head>
<body></body>
</html>
