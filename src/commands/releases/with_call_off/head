‚‡«üúzð4Ñ‹z??t