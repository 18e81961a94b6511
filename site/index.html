<!doctype html>
<html lang="en">
<head>
  <meta charset="utf-8">
  <meta name="viewport" content="width=device-width, initial-scale=1">
  <meta name="description" content="Run a plumbing counter's stockroom, and find the bins that are secretly empty.">
  <title>Trade Counter Stock Watch</title>
  %SCRIPTS%
  %STYLES%
</head>
<body></body>
</html>
