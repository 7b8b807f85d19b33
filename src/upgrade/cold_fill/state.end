
722031339 579067 15 2 5974
