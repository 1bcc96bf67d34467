.counted { white-space: nowrap }
