# Two unfinished sign-ups hold plan 7.
create 7 Dentl
ann: begin
ann: signup ann 7
bob: begin
bob: signup bob 7

# Staff can fix the description at once, but have to wait to change the number.
staff: begin
staff: describe 7 Dental
inspect 7
staff: renumber 7 70

# Ann gives up, and Bob's lock stays. When he gives up too, the renumber goes ahead.
ann: rollback
blockers
bob: rollback
staff: commit
plans
