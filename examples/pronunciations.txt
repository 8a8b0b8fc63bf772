Ẹ̀bùn = eh-BOON
Okafor = oh-KAH-for
title: Olr. = oh-LOH-ree
month: Ọ̀pẹ = aw-PEH
