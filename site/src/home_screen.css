.your-move { border-inline-start: 4px solid var(--warning-mark) }
.your-move li { position: relative; isolation: isolate; flex-wrap: wrap }
.your-move li > div { flex: 1 1 14rem }
