‚‡«όϊεΑξτ?Β΅½