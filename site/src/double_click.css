.shield { position: fixed; inset: 0; margin: 0 }
