// Lets a finger press a button while another is on the screen, when a browser sends no click.
