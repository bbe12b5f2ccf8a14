<!doctype html>
<html lang="en">
<head>
  <meta charset="utf-8">
  <meta name="viewport" content="width=device-width, initial-scale=1">
  <title>Stretching a Paper Fish</title>
  <meta name="description" content="Slit a red paper fish and pull its ends, and it twists open into a swimming lattice. Then print the pattern for real scissors.">
  <meta name="theme-color" content="#24100c">
  <link rel="icon" href="icon.svg">
  %SCRIPTS%
  %STYLES%
</head>
<body></body>
</html>
