"""Small classes that look right one at a time, and go wrong together."""


class Widget:
    def __init__(self, name):
        self.name = name


class Clickable(Widget):
    def __init__(self, on_click, **kwargs):
        Widget.__init__(self, kwargs["name"])
        self.on_click = on_click


class Styled(Widget):
    def __init__(self, color="black", **kwargs):
        super().__init__(**kwargs)
        self.color = color


class Link(Styled, Clickable):
    pass


class Button(Clickable, Styled):
    pass


class Toggle(Styled, Clickable):
    def __init__(self, name, on_click):
        Styled.__init__(self, name=name, on_click=on_click)
        Clickable.__init__(self, on_click, name=name)


class LinkButton(Link, Button):
    pass
