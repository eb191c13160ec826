.invitation { --gap: .6rem }
.invitation input { flex: 1 1 18rem; width: auto; color: var(--muted-foreground); text-overflow: ellipsis }
