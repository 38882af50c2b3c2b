.exchange li { flex-wrap: wrap }
.exchange li > div { flex: 1 1 12rem }
