.checker { --code-min-height: min(16rem, 40vh); --code-max-height: 45vh; }
p { margin: 0; }
