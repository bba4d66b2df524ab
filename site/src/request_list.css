li { flex-wrap: wrap }
li > div { flex: 1 1 13rem }
li > .row { margin-inline-start: auto }
