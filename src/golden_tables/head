‚‡«üúˆ¼|c+«~%¦