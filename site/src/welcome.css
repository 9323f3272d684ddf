.play { grid-area: tray; justify-self: center; min-width: 11rem; height: 3rem; border-radius: 2rem; font-size: 1.2rem }
