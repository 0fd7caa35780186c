<!doctype html>
<html lang="en">
<head>
  <meta charset="utf-8">
  <meta name="viewport" content="width=device-width, initial-scale=1">
  <title>A Handful of Ants</title>
  <meta name="description" content="Stretch a living clump of ants like taffy, and watch them relink into chains, bridges and rafts.">
  <meta name="theme-color" content="#173f45">
  <link rel="icon" href="/icon.svg">
  %SCRIPTS%
  %STYLES%
</head>
<body></body>
</html>
