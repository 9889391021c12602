<!doctype html>
<html lang="en">
<head>
  <meta charset="utf-8">
  <meta name="viewport" content="width=device-width, initial-scale=1">
  <title>The Clapping Circle</title>
  <meta name="description" content="A rhythm goes round a ring of children, and each changes one thing. Can you catch the change?">
  %SCRIPTS%
  %STYLES%
</head>
<body></body>
</html>
