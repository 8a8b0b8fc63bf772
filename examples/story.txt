“Run!” Olr. Ẹ̀bùn shouted. It was 43 Ọ̀pẹ 3021, and Dr. J. Okafor
still owed her ₦2,500.50...

* * *

He had walked 3.5 km by 5 p.m. Nobody followed.
