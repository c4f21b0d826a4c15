.obstacle { flex-basis: 100%; text-align: right }
