<!doctype html>
<html lang="en">
<head>
  <meta charset="utf-8">
  <meta name="viewport" content="width=device-width, initial-scale=1">
  <meta name="description" content="Give away one power after every circus town, and live with the decisions in other people's hands.">
  <link rel="icon" href="/favicon.svg">
  <title>The Ringmaster Steps Down</title>
  %SCRIPTS%
  %STYLES%
</head>
<body></body>
</html>
