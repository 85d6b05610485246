# The bases that are known without being read. Each method stands for the real one's signature.

class object:
    def __new__(cls, /): ...
    def __init__(self, /): ...
    @classmethod
    def __init_subclass__(cls, /): ...
    def __getattribute__(self, name, /): ...
    def __setattr__(self, name, value, /): ...
    def __delattr__(self, name, /): ...
    def __dir__(self, /): ...
    def __repr__(self, /): ...
    def __str__(self, /): ...
    def __format__(self, spec, /): ...
    def __hash__(self, /): ...
    def __sizeof__(self, /): ...
    def __eq__(self, other, /): ...
    def __ne__(self, other, /): ...
    def __lt__(self, other, /): ...
    def __le__(self, other, /): ...
    def __gt__(self, other, /): ...
    def __ge__(self, other, /): ...
    def __getstate__(self, /): ...
    def __reduce__(self, /): ...
    def __reduce_ex__(self, protocol, /): ...
    @classmethod
    def __subclasshook__(cls, subclass, /): ...

class ABC: ...

class Generic:
    @classmethod
    def __class_getitem__(cls, parameters, /): ...
    @classmethod
    def __init_subclass__(cls, *args, **kwargs):
        super().__init_subclass__(*args, **kwargs)
