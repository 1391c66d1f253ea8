.alert { align-items: center; padding: 0.3rem 1.1rem; border-radius: 0 }
button { flex: none; margin-left: auto }
