.project-name { padding-right: 0.9em; overflow: hidden; color: var(--hmi-dim); text-overflow: ellipsis }
