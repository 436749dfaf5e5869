#earlier-reviewer { width: 100% }
