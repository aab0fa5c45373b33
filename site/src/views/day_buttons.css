.day-buttons { width: 100%; }
