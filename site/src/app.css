.stage { max-width: 920px }
