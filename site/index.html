<!doctype html>
<html lang="en">
<head>
  <meta charset="utf-8">
  <meta name="viewport" content="width=device-width, initial-scale=1">
  <title>Peepholes on a Soap Film</title>
  <meta name="description" content="A soap film joins hidden pins. Scratch a few peepholes, and use its straight runs and equal angles to find them.">
  <meta name="theme-color" content="#0b1018">
  <link rel="icon" href="icon.svg">
  %SCRIPTS%
  %STYLES%
</head>
<body></body>
</html>
