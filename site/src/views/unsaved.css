.unsaved { max-width: none; margin: 0; border-radius: 0 }
