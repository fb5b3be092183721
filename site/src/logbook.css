#unread, #tally { margin-bottom: 12px; }
