#combination { overflow-wrap: anywhere; }
